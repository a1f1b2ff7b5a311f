<?xml version="1.0" encoding="UTF-8"?>
<!-- The stations in this folder are made up. -->
<stationLog station="HILL" utcOffset="+09:00">
  <position latitude="36.10" longitude="140.09"/>
  <antennas>
    <antenna id="a1">
      <model>TRM23903.00</model><serial>0220</serial>
      <installed>2001-04-02T10:00:00</installed><removed>2003-06-21</removed>
    </antenna>
    <antenna id="a2">
      <model>TRM29659.00</model><serial>0417</serial><radome>GSI</radome>
      <installed>2003-06-12</installed>
    </antenna>
  </antennas>
  <receivers>
    <receiver id="r1">
      <model>TRIMBLE 5700</model><firmware>1.24</firmware>
      <installed>2001-04-02T10:00:00</installed><removed>2011-03-11T09:30:00</removed>
    </receiver>
    <receiver id="r2">
      <model>TRIMBLE NETR9</model><firmware>4.17</firmware>
      <installed>2011-03-11T11:00:00</installed>
    </receiver>
  </receivers>
  <mounts>
    <mount id="m1">
      <model>steel pillar</model><height>5 m</height>
      <installed>2001-04-02T10:00:00</installed>
    </mount>
  </mounts>
  <corrections>
    <correction issued="2004-01-15">
      <note>The digits of the day were swapped.</note>
      <antenna id="a1">
        <model>TRM23903.00</model><serial>0220</serial>
        <installed>2001-04-02T10:00:00</installed><removed>2003-06-12</removed>
      </antenna>
    </correction>
  </corrections>
</stationLog>
