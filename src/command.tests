// Each command that takes a number, with `N` in its place.
const forms: List<Text> = [
  "goto N 1", "goto 1 N", "altitude N", "airspeed N", "rate altitude N", "rate airspeed N",
  "limit altitude N", "limit airspeed N", "leak static N", "leak pitot N", "check N", "wait N",
]

type InEveryRange = Int where 1 <= it < 60_000

test "every command reads a number the same, however it's written" (number: InEveryRange) {
  for form in forms {
    plain = parse(form.replace("N", "{number}"))
    for spelling in ["{number}.0", "{number}.000", "+0{number}", "{number}0e-1"] {
      expect parse(form.replace("N", spelling)) == plain
    }
  }
}

type Thousandths = Int where 1 <= it <= 999

test "every command but `check` takes three decimal places, and none takes four" (
  whole: InEveryRange,
  fraction: Thousandths,
) {
  number = "{whole}.{fraction.zero_pad(3)}"
  for form in forms {
    expect parse(form.replace("N", "{number}1")) fails BadLine.bad_arguments(_)
    if form == "check N" {
      expect parse(form.replace("N", number)) fails BadLine.bad_arguments(:check)
    } else {
      expect parse(form.replace("N", number)) != parse(form.replace("N", number.cut('.').0))
    }
  }
}
