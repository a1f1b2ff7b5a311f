<?xml version="1.0" encoding="UTF-8"?>
<stationLog station="LAKE" utcOffset="+09:00">
  <position latitude="36.05" longitude="140.33"/>
  <antennas>
    <antenna id="a1">
      <model>TRM29659.00</model>
      <installed>2002-02-01T12:00:00</installed><removed>2012-09-20T12:00:00</removed>
    </antenna>
    <antenna id="a2">
      <model>TRM59800.80</model>
      <installed>2012-08-20T12:00:00</installed>
    </antenna>
  </antennas>
  <receivers>
    <receiver id="r1"><model>TRIMBLE 5700</model><installed>2002-02-01T12:00:00</installed></receiver>
  </receivers>
  <mounts>
    <mount id="m1"><model>コンクリート柱</model><installed>2002-02-01T12:00:00</installed></mount>
  </mounts>
</stationLog>
