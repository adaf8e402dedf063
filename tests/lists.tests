import random
import unlike { Number }
import ./numbers { crowd }

test "sorting agrees with a stable sort of the true values" (seed: Int) {
  var rng = random.new(seed)
  samples = crowd(edit rng)
  var expected: List<Size> = List.filled_by(samples.size, at => at)
  expected.sort_with((a, b) => samples[a].value.compare(samples[b].value) < 0)

  var numbers = samples.map(sample => sample.number)
  expect unlike.sorted_positions(numbers) == expected
  unlike.sort(edit numbers)
  expect texts(numbers) == expected.map(at => "{samples[at].number}")
}

fn parsed(line: Str) -> List<Number> { line.words().map(word => Number.parse(word)) }

fn texts(numbers: [Number]) -> List<Text> { numbers.map(number => "{number}") }

fn sorted_line(line: Str) -> Text {
  var numbers = parsed(line)
  unlike.sort(edit numbers)
  texts(numbers).join(" ")
}

test sorted_line {
  "" => ""
  "nan 2e400 inf 1e-400 0 -inf 1e400 -1e-400 -1e400" => "-inf -1e400 -1e-400 0 1e-400 1e400 2e400 inf nan"
  "1.0000000000000000001 1.0 2/2 0.9999999999999999999 1" => "0.9999999999999999999 1.0 2/2 1 1.0000000000000000001"

  // The long half's bracket starts below the others, and it still has to keep its place.
  "0.5 0.500000000000000000000000000000000000000 1/2" => "0.5 0.500000000000000000000000000000000000000 1/2"
}
