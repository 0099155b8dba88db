import ./chart
import ./helpers { omitting }
import ./wording

test "readings are given by their numbers, with commas between" {
  expect Omitted.read("4")?.numbers == [4]
  expect Omitted.read("7,04,7")?.numbers == [7, 4, 7]
  expect Omitted.read(
    each(
      "",
      ",",
      "4,",
      ",4",
      "4,,7",
      "4, 7",
      " 4",
      "1-2",
      "-1",
      "+4",
      "4.0",
      "4e0",
      "1_0",
      "4;7",
      "four",
      "99999999999999999999",
    )
  ) is none
}

test "a number that no reading has is refused" {
  number = each(0, 5, Int.max_value())
  expect omitting(helpers.first_order, [1, number]) fails NoSuchReading(unknown)
    and unknown.number == number
}

test "what's left needs two different x values" {
  numbers: List<Int> = each([3], [1, 2], [1, 2, 3])
  expect omitting("0,1,1\n0,2,1\n1,3,1", numbers) fails TableError.one_x_value
}

test "the chart and the report name the readings first, lowest number first" {
  text = "t (s),c (M),u\n40,1,1\n30,2,1\n2e1,3,1\n10,4,1\n0,5,1"
  (numbers, sentence): (List<Int>, Text) = each(
    ([3, 3], "Reading 3 is set aside (t = 2e1 s)."),
    ([5, 1], "Readings 1 and 5 are set aside (t = 40 and 0 s)."),
    ([4, 1, 2, 4], "Readings 1, 2 and 4 are set aside (t = 40, 30 and 10 s)."),
  )
  analysis = omitting(text, numbers)
  expect wording.report(analysis).lines()[1] == sentence
  expect chart.draw(analysis).split_text("<text")[2].contains(">{sentence}<")
}
