// Positions are meters east and north. Red marks are left to port on the way in.
harbor: Port Merrow
fog: haze

course:
  0:00 -450,-1300
  1:40 -50,-850
  3:40 0,-100
  4:40 60,250
  6:00 380,560

beacon Gull Head: -340,-270 Fl(3) W 10s 58m 12M
beacon Town Quay: 0,935 Oc WRG 6s 26m 7M
  G 310-357.5  W 357.5-002.5  R 002.5-020
beacon Ness Point: 235,0 Iso G 4s 9m 3M
beacon Marina: 640,760 Fl(2) R 6s 8m 2M
beacon Fuel Dock: 760,600 F G 6m 1M

buoy Fairway: -130,-640 Mo(A) W 8s 4M
buoy Calf Ledge: 380,-900 VQ(6)+LFl W 10s 3M
buoy No. 1: 110,-400 Fl G 3s 2M
buoy No. 2: -130,-60 Q R 2M
buoy No. 3: 440,420 Fl G 3s 2M  // A twin of No. 1: neither gets a question while both show.
buoy Outfall: -220,520 Fl(4) Y 10s 0.6M

land Gull Head: 45m
  -1500,-900 -1250,-760 -1050,-780 -860,-600 -680,-540 -520,-420 -380,-370 -300,-290 -310,-200
  -420,-110 -560,-60 -640,90 -620,300 -700,520 -660,760 -760,1000 -900,1300 -1500,1300
land Cormorant Ness: 34m
  260,0 330,-90 480,-150 660,-130 850,-230 1050,-260 1250,-420 1500,-480 1500,1300 1100,1300
  1000,950 980,700 860,500 740,320 560,220 400,160 300,90
land Merrow Town: 16m
  -660,760 -460,850 -250,870 -90,925 80,920 300,970 520,930 640,800 690,830 720,960 1000,950
  1100,1300 -900,1300 -760,1000
land Calf Island: 22m
  330,-700 390,-780 500,-800 620,-730 650,-630 560,-560 430,-570 360,-620
