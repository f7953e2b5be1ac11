quantity,value,pascals
altitude,-2000,108865.7
altitude,-1000,105040.6
altitude,0,101325.0
altitude,1000,97716.6
altitude,2000,94212.9
altitude,3000,90811.7
altitude,4000,87510.5
altitude,5000,84307.3
altitude,6000,81199.6
altitude,7000,78185.4
altitude,8000,75262.4
altitude,9000,72428.5
altitude,10000,69681.6
altitude,11000,67019.8
altitude,12000,64440.8
altitude,13000,61942.8
altitude,14000,59523.9
altitude,15000,57181.9
altitude,16000,54915.2
altitude,17000,52721.8
altitude,18000,50599.8
altitude,19000,48547.6
altitude,20000,46563.2
altitude,21000,44645.1
altitude,22000,42791.5
altitude,23000,41000.6
altitude,24000,39271.0
altitude,25000,37600.9
altitude,26000,35988.8
altitude,27000,34433.1
altitude,28000,32932.3
altitude,29000,31485.0
altitude,30000,30089.6
altitude,31000,28744.7
altitude,32000,27448.8
altitude,33000,26200.7
altitude,34000,24999.0
altitude,35000,23842.3
altitude,36000,22729.3
altitude,37000,21662.7
altitude,38000,20646.1
altitude,39000,19677.3
altitude,40000,18753.9
altitude,41000,17873.8
altitude,42000,17035.1
altitude,43000,16235.7
altitude,44000,15473.8
altitude,45000,14747.7
altitude,46000,14055.6
altitude,47000,13396.0
altitude,48000,12767.4
altitude,49000,12168.3
altitude,50000,11597.2
altitude,51000,11053.0
altitude,52000,10534.3
altitude,53000,10040.0
altitude,54000,9568.9
altitude,55000,9119.8
altitude,56000,8691.9
altitude,57000,8284.0
altitude,58000,7895.2
altitude,59000,7524.7
altitude,60000,7171.6
airspeed,0,0.0
airspeed,10,16.2
airspeed,20,64.9
airspeed,30,146.0
airspeed,40,259.6
airspeed,50,405.8
airspeed,60,584.8
airspeed,70,796.5
airspeed,80,1041.2
airspeed,90,1319.1
airspeed,100,1630.3
airspeed,110,1975.0
airspeed,120,2353.5
airspeed,130,2766.0
airspeed,140,3212.9
airspeed,150,3694.4
airspeed,160,4210.8
airspeed,170,4762.6
airspeed,180,5350.0
airspeed,190,5973.5
airspeed,200,6633.5
airspeed,210,7330.6
airspeed,220,8065.0
airspeed,230,8837.4
airspeed,240,9648.3
airspeed,250,10498.2
airspeed,260,11387.8
airspeed,270,12317.5
airspeed,280,13288.2
airspeed,290,14300.3
airspeed,300,15354.7
airspeed,310,16452.0
airspeed,320,17593.1
airspeed,330,18778.6
airspeed,340,20009.4
airspeed,350,21286.3
airspeed,360,22610.2
airspeed,370,23982.0
airspeed,380,25402.7
airspeed,390,26873.2
airspeed,400,28394.5
airspeed,410,29967.7
airspeed,420,31593.8
airspeed,430,33273.9
airspeed,440,35009.2
airspeed,450,36800.9
airspeed,460,38650.2
airspeed,470,40558.3
airspeed,480,42526.6
airspeed,490,44556.4
airspeed,500,46649.0
