station,time,east_mm,north_mm,up_mm
HILL,2003-06-13,1.2,-0.8,6.5
HILL,2007-10-02,0.4,0.3,-5.1
HILL,2011-03-11,512,41,-98
LAKE,2011-03-11,574,55,-131
LAKE,2012-08-20,-2.1,0.6,7.9
