Cecilia nataba Mount Hagen, ngai coffee cina.
“Gaba ma'a yawa cabtag!” {Yu go long we?}
Wagi mbogo, cabra mbogo.
