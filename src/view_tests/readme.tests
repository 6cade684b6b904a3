// Follows the example in README.md.
import system { FakeDisk }
import ./helpers { Learner, escape, stomach }

with Fs, Disk, FileInfo, FileControl = FakeDisk.new(), Clock = helpers.stopped_clock()

const readme: [u8] = embed "../../README.md"

test "the first phrase goes as README.md shows it" {
  line = "{stomach} = Does your stomach hurt?"
  expect readme.contains("    {line}\n")
  var learner = Learner.start()
  _ = learner.press("a{line}\r\r")
  learner.wait_for_marker_on("ta")

  // The screen has a margin of one column, and the picture is indented by four.
  picture = learner.screen().lines()[2..10].map(row => "   {row}".trim_end() + "\n").join("")
  expect picture.contains("●") and readme.contains(picture)

  learner.play_to_end()
  _ = learner.press(escape)
  expect learner.row(stomach).starts_with("in 1 day")
}
