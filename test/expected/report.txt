Timeline of HILL
  2001-04-02T10:00:00+09:00 to 2003-06-12T00:00:00+09:00
    antenna   known      TRM23903.00, serial 0220 [a1, corrected]
    receiver  known      TRIMBLE 5700, firmware 1.24 [r1]
    mount     known      steel pillar, height 5 m [m1]
  2003-06-12T00:00:00+09:00 to 2003-06-13T00:00:00+09:00
    antenna   uncertain  TRM23903.00, serial 0220 [a1, corrected]
    antenna   uncertain  TRM29659.00, serial 0417, radome GSI [a2]
    receiver  known      TRIMBLE 5700, firmware 1.24 [r1]
    mount     known      steel pillar, height 5 m [m1]
  2003-06-13T00:00:00+09:00 to 2011-03-11T09:30:00+09:00
    antenna   known      TRM29659.00, serial 0417, radome GSI [a2]
    receiver  known      TRIMBLE 5700, firmware 1.24 [r1]
    mount     known      steel pillar, height 5 m [m1]
  2011-03-11T09:30:00+09:00 to 2011-03-11T11:00:00+09:00
    antenna   known      TRM29659.00, serial 0417, radome GSI [a2]
    receiver  gap
    mount     known      steel pillar, height 5 m [m1]
  2011-03-11T11:00:00+09:00 onward
    antenna   known      TRM29659.00, serial 0417, radome GSI [a2]
    receiver  known      TRIMBLE NETR9, firmware 4.17 [r2]
    mount     known      steel pillar, height 5 m [m1]

Timeline of LAKE
  2002-02-01T12:00:00+09:00 to 2012-08-20T12:00:00+09:00
    antenna   known      TRM29659.00 [a1]
    receiver  known      TRIMBLE 5700 [r1]
    mount     known      コンクリート柱 [m1]
  2012-08-20T12:00:00+09:00 to 2012-09-20T12:00:00+09:00
    antenna   conflict   TRM29659.00 [a1]
    antenna   conflict   TRM59800.80 [a2]
    receiver  known      TRIMBLE 5700 [r1]
    mount     known      コンクリート柱 [m1]
  2012-09-20T12:00:00+09:00 onward
    antenna   known      TRM59800.80 [a2]
    receiver  known      TRIMBLE 5700 [r1]
    mount     known      コンクリート柱 [m1]

Contradictions: 1
  LAKE: antenna a1 and antenna a2 are installed at the same time
    examples/lake.xml:5: TRM29659.00, installed 2002-02-01T12:00:00+09:00, removed 2012-09-20T12:00:00+09:00
    examples/lake.xml:9: TRM59800.80, installed 2012-08-20T12:00:00+09:00, not removed
