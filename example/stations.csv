station,seconds
Portal Norte,
Toberín,95
Calle 161,55
Mazurén,60
Calle 146,55
Calle 142,45
Alcalá,60
Prado,65
Calle 127,60
Pepe Sierra,80
Calle 106,60
Calle 100,70
Virrey,80
Calle 85,50
Héroes,55
