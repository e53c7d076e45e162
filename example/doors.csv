door,x,y
Entrance,40,300
Reception,200,300
Office,320,230
Lab,560,230
Server room,800,230
Workshop,360,370
Plant room,700,370
Dock,920,300
