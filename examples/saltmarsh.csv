from,direction,to
Market Square,north,Harbor
Harbor,south,Market Square
Market Square,east,Guild Row
Guild Row,west,Market Square
Market Square,south,South Gate
South Gate,north,Market Square
Market Square,west,Temple Steps
Temple Steps,east,Market Square
Harbor,east,Fish Market
Fish Market,west,Harbor
Fish Market,east,Shipyard
Shipyard,west,Fish Market
Harbor,north,Long Pier
Long Pier,south,Harbor
Long Pier,northeast,Lighthouse
Lighthouse,southwest,Long Pier
Lighthouse,up,Lantern Room
Lantern Room,down,Lighthouse
Guild Row,east,Smithy
Smithy,west,Guild Row
Smithy,east,East Gate
East Gate,west,Smithy
East Gate,north,Shipyard
Shipyard,south,East Gate
Guild Row,south,The Drowned Rat
The Drowned Rat,north,Guild Row
The Drowned Rat,up,Guest Rooms
Guest Rooms,down,The Drowned Rat
Guest Rooms,east,Balcony
Balcony,west,Guest Rooms
Balcony,down,Smithy
The Drowned Rat,down,Cellar
Cellar,up,The Drowned Rat
Temple Steps,west,Temple of Tides
Temple of Tides,east,Temple Steps
Temple of Tides,up,Bell Tower
Bell Tower,down,Temple of Tides
Temple of Tides,down,Crypt
Crypt,up,Temple of Tides
Temple Steps,north,Ropewalk
Ropewalk,south,Temple Steps
Ropewalk,east,Harbor
Harbor,west,Ropewalk
Temple of Tides,south,Graveyard
Graveyard,north,Temple of Tides
South Gate,south,King's Road
King's Road,north,South Gate
King's Road,east,Wheat Fields
Wheat Fields,west,King's Road
Wheat Fields,east,Old Mill
Old Mill,west,Wheat Fields
Old Mill,east,Mine Head
Mine Head,west,Old Mill
Mine Head,north,East Gate
East Gate,south,Mine Head
King's Road,west,Marsh Edge
Marsh Edge,east,King's Road
Marsh Edge,west,Reed Beds
Reed Beds,east,Marsh Edge
Reed Beds,south,Misty Fen
Misty Fen,north,Reed Beds
Misty Fen,east,Witch's Hut
Witch's Hut,west,Misty Fen
Witch's Hut,east,Reed Beds
Reed Beds,west,Witch's Hut
Graveyard,south,Reed Beds
King's Road,south,Crossroads
Crossroads,north,King's Road
Crossroads,southeast,Bandit Camp
Bandit Camp,northwest,Crossroads
Long Pier,west,Riptide
Riptide,west,Castaway Isle
Castaway Isle,north,Wreck of the Marigold
Wreck of the Marigold,south,Castaway Isle
Mine Head,down,Mines
Mines,up,Mine Head
Mines,west,Ore Gallery
Ore Gallery,east,Mines
Ore Gallery,west,Smugglers' Tunnel
Smugglers' Tunnel,east,Ore Gallery
Smugglers' Tunnel,north,Cellar
Cellar,south,Smugglers' Tunnel
Cellar,west,Sewer
Sewer,east,Cellar
Sewer,west,Crypt
Crypt,east,Sewer
Mines,south,Flooded Shaft
Flooded Shaft,north,Mines
Ore Gallery,north,Sewer
Flooded Shaft,down,Deep Lake
Deep Lake,east,Glowworm Grotto
Glowworm Grotto,west,Deep Lake
Glowworm Grotto,south,Dragon's Hoard
Dragon's Hoard,north,Glowworm Grotto
Deep Lake,southwest,Blind Shore
Blind Shore,northeast,Deep Lake
Game Master's Office,down,Market Square
Bandit Camp,northwest,Marsh Edge
