link,overflow,module,price,target,09:00,10:00,14:00,20:00
north-south,north-tandem,24,900,0.1,38.5,46.2,41,22.4
north-east,north-tandem,24,900,0.1,14,19.5,23.8,12
north-tandem,backbone,30,1250,,9,12.5,11,15.2
airport-city,backbone,24,900,0.05,30.1,28,35.6,41.3
backbone,,30,2100.50,0.005,61,74.4,70.2,48
island,,12,640,,2.1,3.4,2.9,5.5
