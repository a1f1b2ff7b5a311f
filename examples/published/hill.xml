<?xml version="1.0" encoding="UTF-8"?>
<geo:GeodesyML gml:id="doc" xmlns:geo="urn:xml-gov-au:icsm:egeodesy:0.5" xmlns:gml="http://www.opengis.net/gml/3.2"
    xmlns:gmd="http://www.isotc211.org/2005/gmd" xmlns:gco="http://www.isotc211.org/2005/gco">
  <geo:siteLog gml:id="log">
    <geo:formInformation><geo:FormInformation gml:id="form">
      <geo:preparedBy>Network office</geo:preparedBy>
      <geo:datePrepared>2011-04-01</geo:datePrepared>
      <geo:reportType>UPDATE</geo:reportType>
    </geo:FormInformation></geo:formInformation>
    <geo:siteIdentification><geo:SiteIdentification gml:id="site">
      <geo:siteName>Hill</geo:siteName>
      <geo:fourCharacterID>hill</geo:fourCharacterID>
      <geo:monumentDescription codeSpace="urn:example:monument">PILLAR</geo:monumentDescription>
      <geo:heightOfTheMonument>5.0</geo:heightOfTheMonument>
      <geo:dateInstalled>2001-04-02T10:00Z</geo:dateInstalled>
    </geo:SiteIdentification></geo:siteIdentification>
    <geo:siteLocation><geo:SiteLocation gml:id="place">
      <geo:approximatePositionITRF>
        <geo:cartesianPosition><gml:Point gml:id="xyz"><gml:pos>-3957600 3310200 3737200</gml:pos></gml:Point></geo:cartesianPosition>
        <geo:geodeticPosition><gml:Point gml:id="llh"><gml:pos>36.1 140.09 67.3</gml:pos></gml:Point></geo:geodeticPosition>
      </geo:approximatePositionITRF>
    </geo:SiteLocation></geo:siteLocation>
    <geo:gnssReceiver><geo:GnssReceiver gml:id="r1">
      <geo:manufacturerSerialNumber/>
      <geo:igsModelCode codeListValue="TRIMBLE 5700"/>
      <geo:satelliteSystem>GPS</geo:satelliteSystem>
      <geo:satelliteSystem>QZSS</geo:satelliteSystem>
      <geo:firmwareVersion>1.24</geo:firmwareVersion>
      <geo:dateInstalled>2001-04-02T10:00:00.000Z</geo:dateInstalled>
      <geo:dateRemoved/>
    </geo:GnssReceiver><geo:dateInserted>2001-04-03T01:00:00Z</geo:dateInserted><geo:dateDeleted/></geo:gnssReceiver>
    <geo:gnssAntenna><geo:GnssAntenna gml:id="a1">
      <geo:manufacturerSerialNumber>0220</geo:manufacturerSerialNumber>
      <geo:igsModelCode codeListValue="OTHER">TRM23903.00</geo:igsModelCode>
      <geo:marker-arpUpEcc.>0.0</geo:marker-arpUpEcc.>
      <geo:dateInstalled>2001-04-02T10:00:00</geo:dateInstalled>
      <geo:dateRemoved>2003-06-12T00:00:00.000Z</geo:dateRemoved>
    </geo:GnssAntenna></geo:gnssAntenna>
    <geo:gnssAntenna><geo:GnssAntenna gml:id="a2">
      <geo:igsModelCode>TRM29659.00</geo:igsModelCode>
      <geo:antennaRadomeType codeSpace="urn:example:radome">GSI</geo:antennaRadomeType>
      <geo:dateInstalled>2003-06-12T00:00Z</geo:dateInstalled>
    </geo:GnssAntenna></geo:gnssAntenna>
    <geo:gnssAntenna><geo:GnssAntenna gml:id="a3">
      <geo:igsModelCode>TRM59800.80</geo:igsModelCode>
      <geo:dateInstalled>2007-10-02T03:00:00Z</geo:dateInstalled>
    </geo:GnssAntenna><geo:dateDeleted>2008-01-10T02:00:00Z</geo:dateDeleted><geo:deletedReason>Wrong station</geo:deletedReason></geo:gnssAntenna>
    <geo:humiditySensor><geo:HumiditySensor gml:id="h1"><geo:dateInstalled>unknown</geo:dateInstalled></geo:HumiditySensor></geo:humiditySensor>
    <geo:siteContact gml:id="contact"><gmd:CI_ResponsibleParty><gmd:contactInfo><gmd:CI_Contact><gmd:address><gmd:CI_Address>
      <gmd:city><gco:CharacterString>つくば</gco:CharacterString></gmd:city>
    </gmd:CI_Address></gmd:address></gmd:CI_Contact></gmd:contactInfo></gmd:CI_ResponsibleParty></geo:siteContact>
  </geo:siteLog>
</geo:GeodesyML>
