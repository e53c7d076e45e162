time,badge,door
08:02:10,E-7,Entrance
08:02:14,V-101,Entrance
08:10:40,E-7,Reception
08:10:43,V-101,Reception
08:31:02,V-101,Lab
08:31:09,E-7,Lab
09:05:00,E-4,Dock
09:05:06,V-102,Dock
09:12:30,E-4,Plant room
09:12:33,V-102,Plant room
10:20:00,S-55,Office
11:47:20,V-101,Server room
11:47:25,E-4,Server room
12:30:05,E-9,Entrance
12:30:08,V-103,Entrance
12:34:50,E-9,Reception
12:34:52,V-103,Reception
12:41:00,E-9,Office
12:41:04,V-103,Office
13:15:12,V-102,Workshop
13:16:40,E-4,Workshop
14:02:00,E-4,Roof hatch
14:02:11,V-102,Roof hatch
15:10:00,E-4,Plant room
15:10:05,V-102,Plant room
15:20:31,E-4,Dock
15:20:35,V-102,Dock
16:40:00,E-9,Reception
16:40:03,V-101,Reception
16:40:07,V-103,Reception
16:55:10,E-9,Entrance
16:55:12,V-101,Entrance
16:55:15,V-103,Entrance
