# The questions from ask, as a speaker answered them.
word mbogo = mbogho
word dugine = dughine
word nadugica = nadughika
word dugi = dughi
