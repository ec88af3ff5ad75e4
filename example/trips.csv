from,to,trips
Portal Norte,Toberín,46
Portal Norte,Calle 161,26
Portal Norte,Mazurén,73
Portal Norte,Calle 146,66
Portal Norte,Calle 142,74
Portal Norte,Alcalá,154
Portal Norte,Prado,65
Portal Norte,Calle 127,232
Portal Norte,Pepe Sierra,163
Portal Norte,Calle 106,164
Portal Norte,Calle 100,425
Portal Norte,Virrey,165
Portal Norte,Calle 85,352
Portal Norte,Héroes,908
Toberín,Portal Norte,17
Toberín,Calle 161,5
Toberín,Mazurén,16
Toberín,Calle 146,34
Toberín,Calle 142,25
Toberín,Alcalá,53
Toberín,Prado,46
Toberín,Calle 127,49
Toberín,Pepe Sierra,111
Toberín,Calle 106,48
Toberín,Calle 100,155
Toberín,Virrey,57
Toberín,Calle 85,106
Toberín,Héroes,301
Calle 161,Portal Norte,10
Calle 161,Toberín,5
Calle 161,Mazurén,2
Calle 161,Calle 146,4
Calle 161,Calle 142,5
Calle 161,Alcalá,10
Calle 161,Prado,6
Calle 161,Calle 127,16
Calle 161,Pepe Sierra,26
Calle 161,Calle 106,14
Calle 161,Calle 100,49
Calle 161,Virrey,23
Calle 161,Calle 85,32
Calle 161,Héroes,54
Mazurén,Portal Norte,36
Mazurén,Toberín,17
Mazurén,Calle 161,2
Mazurén,Calle 146,4
Mazurén,Calle 142,5
Mazurén,Alcalá,22
Mazurén,Prado,16
Mazurén,Calle 127,26
Mazurén,Pepe Sierra,48
Mazurén,Calle 106,16
Mazurén,Calle 100,81
Mazurén,Virrey,39
Mazurén,Calle 85,36
Mazurén,Héroes,95
Calle 146,Portal Norte,24
Calle 146,Toberín,25
Calle 146,Calle 161,6
Calle 146,Mazurén,3
Calle 146,Calle 142,3
Calle 146,Alcalá,10
Calle 146,Prado,12
Calle 146,Calle 127,33
Calle 146,Pepe Sierra,37
Calle 146,Calle 106,22
Calle 146,Calle 100,110
Calle 146,Virrey,44
Calle 146,Calle 85,49
Calle 146,Héroes,109
Calle 142,Portal Norte,12
Calle 142,Toberín,17
Calle 142,Calle 161,4
Calle 142,Mazurén,4
Calle 142,Calle 146,2
Calle 142,Alcalá,2
Calle 142,Prado,3
Calle 142,Calle 127,13
Calle 142,Pepe Sierra,11
Calle 142,Calle 106,11
Calle 142,Calle 100,32
Calle 142,Virrey,11
Calle 142,Calle 85,16
Calle 142,Héroes,58
Alcalá,Portal Norte,50
Alcalá,Toberín,42
Alcalá,Calle 161,16
Alcalá,Mazurén,21
Alcalá,Calle 146,8
Alcalá,Calle 142,4
Alcalá,Prado,6
Alcalá,Calle 127,37
Alcalá,Pepe Sierra,60
Alcalá,Calle 106,55
Alcalá,Calle 100,130
Alcalá,Virrey,56
Alcalá,Calle 85,81
Alcalá,Héroes,230
Prado,Portal Norte,44
Prado,Toberín,17
Prado,Calle 161,6
Prado,Mazurén,8
Prado,Calle 146,7
Prado,Calle 142,4
Prado,Alcalá,5
Prado,Calle 127,5
Prado,Pepe Sierra,9
Prado,Calle 106,13
Prado,Calle 100,64
Prado,Virrey,29
Prado,Calle 85,57
Prado,Héroes,92
Calle 127,Portal Norte,26
Calle 127,Toberín,21
Calle 127,Calle 161,7
Calle 127,Mazurén,5
Calle 127,Calle 146,12
Calle 127,Calle 142,6
Calle 127,Alcalá,10
Calle 127,Prado,3
Calle 127,Pepe Sierra,5
Calle 127,Calle 106,7
Calle 127,Calle 100,29
Calle 127,Virrey,24
Calle 127,Calle 85,22
Calle 127,Héroes,42
Pepe Sierra,Portal Norte,15
Pepe Sierra,Toberín,11
Pepe Sierra,Calle 161,4
Pepe Sierra,Mazurén,4
Pepe Sierra,Calle 146,4
Pepe Sierra,Calle 142,3
Pepe Sierra,Alcalá,6
Pepe Sierra,Prado,3
Pepe Sierra,Calle 127,2
Pepe Sierra,Calle 106,4
Pepe Sierra,Calle 100,24
Pepe Sierra,Virrey,9
Pepe Sierra,Calle 85,20
Pepe Sierra,Héroes,42
Calle 106,Portal Norte,11
Calle 106,Toberín,7
Calle 106,Calle 161,4
Calle 106,Mazurén,5
Calle 106,Calle 146,4
Calle 106,Calle 142,3
Calle 106,Alcalá,5
Calle 106,Prado,2
Calle 106,Calle 127,4
Calle 106,Pepe Sierra,2
Calle 106,Calle 100,9
Calle 106,Virrey,4
Calle 106,Calle 85,8
Calle 106,Héroes,44
Calle 100,Portal Norte,29
Calle 100,Toberín,15
Calle 100,Calle 161,7
Calle 100,Mazurén,5
Calle 100,Calle 146,10
Calle 100,Calle 142,10
Calle 100,Alcalá,22
Calle 100,Prado,12
Calle 100,Calle 127,14
Calle 100,Pepe Sierra,12
Calle 100,Calle 106,3
Calle 100,Virrey,7
Calle 100,Calle 85,19
Calle 100,Héroes,66
Virrey,Portal Norte,8
Virrey,Toberín,6
Virrey,Calle 161,3
Virrey,Mazurén,4
Virrey,Calle 146,4
Virrey,Calle 142,3
Virrey,Alcalá,7
Virrey,Prado,4
Virrey,Calle 127,6
Virrey,Pepe Sierra,7
Virrey,Calle 106,3
Virrey,Calle 100,3
Virrey,Calle 85,2
Virrey,Héroes,10
Calle 85,Portal Norte,10
Calle 85,Toberín,11
Calle 85,Calle 161,4
Calle 85,Mazurén,4
Calle 85,Calle 146,6
Calle 85,Calle 142,4
Calle 85,Alcalá,10
Calle 85,Prado,4
Calle 85,Calle 127,8
Calle 85,Pepe Sierra,9
Calle 85,Calle 106,4
Calle 85,Calle 100,11
Calle 85,Virrey,3
Calle 85,Héroes,11
Héroes,Portal Norte,41
Héroes,Toberín,24
Héroes,Calle 161,9
Héroes,Mazurén,12
Héroes,Calle 146,7
Héroes,Calle 142,9
Héroes,Alcalá,25
Héroes,Prado,14
Héroes,Calle 127,31
Héroes,Pepe Sierra,28
Héroes,Calle 106,14
Héroes,Calle 100,66
Héroes,Virrey,12
Héroes,Calle 85,13
