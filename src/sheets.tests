import ./harbor_file
import ./samples { slow_passage }

test "a question says which side of the bow to look on" {
  (course, buoy, side) = each(
    ("0,1", "500,500", "45° to starboard"),
    ("0,1", "-500,500", "45° to port"),
    ("0,1", "2,500", "dead ahead"),
    ("0,-1", "500,-866", "30° to port"),
    ("-1,0", "-866,500", "30° to starboard"),
  )
  harbor = harbor_file.parse("course: 0:00 0,0  1:00 {course}\nbuoy A: {buoy} Q 5M")
  expect questions(lesson.prepare(harbor)).contains("1. 0:02 to 0:10, {side}\n")
}

test "a shortened lesson's sheets go by playing time, and its key lists the scenes" {
  plan = lesson.shorten(lesson.prepare(harbor_file.parse(slow_passage)), 480)
  expect questions(plan).contains("\n2. 0:36 to 0:44, ")
  expect answers(plan) == """
    Slow Passage, visibility 10M: answers

    1. 0:11 to 0:19: B. Fl G 3s is the No. 1 buoy.
    2. 0:36 to 0:44: D. Iso G 4s is the No. 3 buoy.

    The scenes. All other times on this sheet are playing times.

    Scene 1 plays from 0:02 to 0:23, and is 1:33 to 1:54 of the passage
    Scene 2 plays from 0:25 to 0:48, and is 13:33.9 to 13:56.9 of the passage

    The lights, in seconds of light and (darkness)

    No. 1: Fl G 3s
       0.5 + (2.5)
       shows green from 0:02.8 to 0:23

    No. 2: Fl R 3s
       0.5 + (2.5)
       shows only in parts that aren't played
       no question: left out to fit 0:48

    Perch: F W 10m 0.1M
       always lit
       shows only in parts that aren't played
       no question: fixed

    No. 3: Iso G 4s
       2 + (2)
       shows green from 0:25 to 0:48

    """
}
