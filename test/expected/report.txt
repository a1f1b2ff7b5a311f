Timeline of HILL
  2001-04-02T10:00:00+09:00 to 2003-06-12T00:00:00+09:00
    antenna   known      TRM23903.00, serial 0220 [a1, corrected]
    receiver  known      TRIMBLE 5700, firmware 1.24 [r1]
    mount     known      steel pillar, height 5 m [m1]
  2003-06-12T00:00:00+09:00 to 2003-06-13T00:00:00+09:00
    antenna   uncertain  TRM23903.00, serial 0220 [a1, corrected]
    antenna   uncertain  TRM29659.00, serial 0417, radome GSI [a2]
    receiver  known      TRIMBLE 5700, firmware 1.24 [r1]
    mount     known      steel pillar, height 5 m [m1]
  2003-06-13T00:00:00+09:00 to 2011-03-11T09:30:00+09:00
    antenna   known      TRM29659.00, serial 0417, radome GSI [a2]
    receiver  known      TRIMBLE 5700, firmware 1.24 [r1]
    mount     known      steel pillar, height 5 m [m1]
  2011-03-11T09:30:00+09:00 to 2011-03-11T11:00:00+09:00
    antenna   known      TRM29659.00, serial 0417, radome GSI [a2]
    receiver  gap
    mount     known      steel pillar, height 5 m [m1]
  2011-03-11T11:00:00+09:00 onward
    antenna   known      TRM29659.00, serial 0417, radome GSI [a2]
    receiver  known      TRIMBLE NETR9, firmware 4.17 [r2]
    mount     known      steel pillar, height 5 m [m1]

Timeline of LAKE
  2002-02-01T12:00:00+09:00 to 2012-08-20T12:00:00+09:00
    antenna   known      TRM29659.00 [a1]
    receiver  known      TRIMBLE 5700 [r1]
    mount     known      コンクリート柱 [m1]
  2012-08-20T12:00:00+09:00 to 2012-09-20T12:00:00+09:00
    antenna   conflict   TRM29659.00 [a1]
    antenna   conflict   TRM59800.80 [a2]
    receiver  known      TRIMBLE 5700 [r1]
    mount     known      コンクリート柱 [m1]
  2012-09-20T12:00:00+09:00 onward
    antenna   known      TRM59800.80 [a2]
    receiver  known      TRIMBLE 5700 [r1]
    mount     known      コンクリート柱 [m1]

Contradictions: 1
  LAKE: antenna a1 and antenna a2 are installed at the same time
    examples/lake.xml:5: TRM29659.00, installed 2002-02-01T12:00:00+09:00, removed 2012-09-20T12:00:00+09:00
    examples/lake.xml:9: TRM59800.80, installed 2012-08-20T12:00:00+09:00, not removed

Jumps: 5
  HILL 2003-06-13 (east 1.2 mm, north -0.8 mm, up 6.5 mm): maintenance
    antenna removed 2003-06-12+09:00: TRM23903.00, serial 0220 [a1, corrected]
    antenna installed 2003-06-12+09:00: TRM29659.00, serial 0417, radome GSI [a2]
    neighbors stayed still: LAKE
  HILL 2007-10-02 (east 0.4 mm, north 0.3 mm, up -5.1 mm): unexplained
    neighbors stayed still: LAKE
  HILL 2011-03-11 (east 512 mm, north 41 mm, up -98 mm): shared
    receiver removed 2011-03-11T09:30:00+09:00: TRIMBLE 5700, firmware 1.24 [r1]
    receiver installed 2011-03-11T11:00:00+09:00: TRIMBLE NETR9, firmware 4.17 [r2]
    neighbor jumped: LAKE 2011-03-11 (east 574 mm, north 55 mm, up -131 mm)
  LAKE 2011-03-11 (east 574 mm, north 55 mm, up -131 mm): shared
    neighbor jumped: HILL 2011-03-11 (east 512 mm, north 41 mm, up -98 mm)
  LAKE 2012-08-20 (east -2.1 mm, north 0.6 mm, up 7.9 mm): possible_maintenance
    antenna installed 2012-08-20T12:00:00+09:00, in a contradicted record: TRM59800.80 [a2]
    neighbors stayed still: HILL
