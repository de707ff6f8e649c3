import math { ExactSum }

type Scale = Int where -200 <= it <= 200
type Press = add(u8) | pass(u32, Scale) | restart(u16)

fn is_close(time: F64, exact: ExactSum) -> Bool {
  (time - exact.value()).abs() <= exact.value() * 2.0 * F64.epsilon()
}

test "each watch reads the time since it was last started" (presses: [Press; 30]) {
  var watches = Stopwatches.new(), model = List<ExactSum>()
  for press in presses {
    match press {
      :add(count) => for _ in 0..count % 16 {
        watches.add()
        model.push(ExactSum.new())
      }
      :pass(digits, scale) => {
        time = F64(digits) * 3.0.powi(scale)
        watches.pass(time)
        for edit sum in model { sum.add(time) }
      }
      :restart(drawn) => if not model.is_empty() {
        number = Int(drawn) % model.size
        expect is_close(watches.restart(number), model[number])
        model[number] = ExactSum.new()
      }
    }
  }

  for number, exact in model { expect is_close(watches.reading(number), exact) }
}
