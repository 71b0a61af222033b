id,longitude,latitude,code
101,-1.25800,51.75200,EL1 ST D0.6
102,-1.25800,51.75203,GAS ST D0.9
103,-1.25785,51.75201,EL1
104,-1.25785,51.75204,GAS LS
105,-1.25770,51.75202,EL1 D0.65
106,-1.25784,51.75193,SV1 BR:103 D0.45 END
107,-1.25755,51.75206,GAS VLV3 D1.1
108,-1.25740,51.75207,GAS END
109,-1.25740,51.75204,EL1 END
110,-1.25735,51.75196,MH12 D1.8
111,-1.25734,51.75188,EL2 BR:MH12 D0.6
112,-1.25727,51.75185,EL2 D0.55 PF
113,-1.25733,51.75180,EL2 END
114,-1.25725,51.75183,CP1
