network,station,location,band,directions,latitude,longitude
IU,ANMO,00,BH,Z12,34.946,-106.457
GE,WLF,,BH,ZNE,49.665,6.153
