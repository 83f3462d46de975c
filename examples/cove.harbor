harbor: Little Cove
fog: mist
course: 0:00 0,-900  2:00 0,-200  3:00 150,100
land The Head: 30m  -600,-300 -120,-100 -150,200 -600,400
buoy No. 1: 90,-300 Fl(3) G 10s 2M  // A comment.
beacon Pier: 0,500 Iso WRG 4s 12m 6M
  G 330-357  W 357-003  R 003-030
choices No. 1: Fl(2) 10s  Fl(4) 10s  Oc(3) 10s
