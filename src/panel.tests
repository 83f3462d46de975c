import ./harbor_file

const four_buoys = """
  course: 0:00 0,0  3:00 0,0
  buoy A: -600,900 Fl 3s 5M
  buoy B: -200,900 Iso 4s 5M
  buoy C: 200,900 Fl(2) 6s 5M
  buoy D: 600,900 Q 5M
  """

test "the answer's highlight is on the light's own rhythm" {
  exercises = lesson.prepare(harbor_file.parse(four_buoys)).exercises
  expect Set.of(exercises.map(exercise => exercise.choices.right)).size > 1
  for exercise in exercises {
    at = exercise.options().find_where(option => option.ends_with(exercise.light.label()))
      else panic("its rhythm is offered")
    slide = draw_exercise(exercise, exercise.question, 1800).into_text()
    x = [24, 316, 608, 900][at]
    expect slide.contains("<text x='{x + 14}' y='635'>{exercise.options()[at]}<")
    expect slide.contains("<rect x='{x}' y='611' width='276' height='36' rx='6' fill='none'")
  }
}
