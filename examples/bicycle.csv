level,name,code,origin,cost
0,Bicycle,8712.00,DE,400.00
1,Wheel set,8714.99,PT,120.00
2,Rims,8714.92,CN,30.00
2,Hubs,8714.93,FR,45.00
2,Tires,4011.50,TH,18.00
1,Frame,8714.91,TW,130.00
1,Gears,8714.99,,60.00
1,Bell,,,2.50
