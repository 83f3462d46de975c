// Harbors that several modules' tests use. Each ends its last line, so that a test can add entries.

pub const slow_passage = """
  harbor: Slow Passage
  course: 0:00 0,0 20:00 0,3000
  buoy No. 1: 60,600 Fl G 3s 0.2M
  buoy No. 2: -60,1200 Fl R 3s 0.2M
  beacon Perch: 80,1700 F W 0.1M
  buoy No. 3: 60,2400 Iso G 4s 0.2M

  """

pub const paired_buoys = """
  harbor: Paired Buoys
  course: 0:00 0,0  40:00 7200,0
  buoy No. 1: 2000,-60 Fl G 4s 2M
  buoy No. 2: 2000,60 Fl R 4s 2M
  buoy No. 3: 2500,-60 Fl(2) G 6s 2M
  buoy No. 4: 2500,60 Fl(2) R 6s 2M
  buoy No. 5: 3000,-60 Fl(3) G 10s 2M
  buoy No. 6: 3000,60 Fl(3) R 10s 2M
  buoy No. 7: 3500,-60 Fl(4) G 12s 2M
  buoy No. 8: 3500,60 Fl(4) R 12s 2M

  """

pub const landfall = """
  harbor: Landfall
  course: 0:00 0,0 4:00 0,400
  buoy No. 1: 200,900 Fl G 3s 2M
  buoy No. 2: -200,900 Q R 2M
  beacon Outer Rock: 12000,12000 Fl(2) W 15s 40m 20M

  """

pub const in_line = """
  harbor: In Line
  course: 0:00 0,0  3:00 200,400
  land Head: 20m 400,800 700,700 700,900
  beacon Pier: 500,1000 F G 2M
  buoy No. 1: 0,900 Q G 2M

  """

pub const long_lead = """
  harbor: Long Lead
  course: 0:00 100,0 1:00 0,100 10:00 900,1000
  beacon Lead: 1000,1000 Oc WRG 6s 20m 7M G 030-043 W 043-047 R 047-060

  """

const quay_below_eye = """
  land Quay: 2m -300,0 300,0 300,400 -300,400
  beacon Rear: 30,200 Iso R 4s 10m 5M

  """

pub const low_quay = "harbor: Low Quay\ncourse: 0:00 0,-400  3:00 0,-10\n" + quay_below_eye

pub const along_the_quay =
  "harbor: Along the Quay\ncourse: 0:00 -280,-40  2:00 0,-40\n" + quay_below_eye

// Back's beam is 5 m up at the shore.
pub const high_quay = """
  harbor: High Quay
  course: 0:00 -500,-80  2:00 -200,-80
  land Quay: 5m -600,0 600,0 600,400 -600,400
  beacon Front: 30,190 Iso R 4s 10m 5M
  beacon Back: 300,200 Fl G 3s 10m 5M

  """
