// Harbors that several modules' tests use.

pub const slow_passage = """
  harbor: Slow Passage
  course: 0:00 0,0 20:00 0,3000
  buoy No. 1: 60,600 Fl G 3s 0.2M
  buoy No. 2: -60,1200 Fl R 3s 0.2M
  beacon Perch: 80,1700 F W 0.1M
  buoy No. 3: 60,2400 Iso G 4s 0.2M
  """

pub const paired_buoys = """
  harbor: Paired Buoys
  course: 0:00 0,0  40:00 7200,0
  buoy No. 1: 2000,-60 Fl G 4s 2M
  buoy No. 2: 2000,60 Fl R 4s 2M
  buoy No. 3: 2500,-60 Fl(2) G 6s 2M
  buoy No. 4: 2500,60 Fl(2) R 6s 2M
  buoy No. 5: 3000,-60 Fl(3) G 10s 2M
  buoy No. 6: 3000,60 Fl(3) R 10s 2M
  buoy No. 7: 3500,-60 Fl(4) G 12s 2M
  buoy No. 8: 3500,60 Fl(4) R 12s 2M
  """
