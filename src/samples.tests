// Harbors that several modules' tests use.

pub const slow_passage = """
  harbor: Slow Passage
  course: 0:00 0,0 20:00 0,3000
  buoy No. 1: 60,600 Fl G 3s 0.2M
  buoy No. 2: -60,1200 Fl R 3s 0.2M
  beacon Perch: 80,1700 F W 0.1M
  buoy No. 3: 60,2400 Iso G 4s 0.2M
  """
