// The ways that a change of conditions can be refused. Each is checked before anything is edited.

// A position that isn't in the list of rules, which has this many.
pub data BadPosition { position: Int, rules: Size }

BadPosition is Shown {
  fn text(self) -> Text {
    "there's no rule at position {@position}: the list has {@rules.with_noun("rule", "rules")}"
  }
}

pub fn check_position(position: Int, rules: Size) fails BadPosition {
  if not (0 <= position < rules) { fail BadPosition { position, rules } }
}

// A site that isn't on the lattice, which has this many.
pub data BadSite { site: Int, sites: Size }

BadSite is Shown {
  fn text(self) -> Text {
    "there's no site {@site}: the lattice has {@sites.with_noun("site", "sites")}"
  }
}

pub fn check_sites<S>(states: [(Int, S)], sites: Size) fails BadSite {
  for (site, _) in states {
    if not (0 <= site < sites) { fail BadSite { site, sites } }
  }
}
