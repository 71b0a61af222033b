id,lon,lat,code
101,-1.2580,51.7520,GAS ST D0.9
102,-1.2580,51.7521,EL ST D0.6
103,-1.2579,51.7520,GAS LS
104,-1.2577,51.7520,GAS
105,-1.2576,51.7521,EL END
106,-1.2576,51.7520,GAS D1.1 END
