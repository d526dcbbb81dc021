# Answers from speakers.
word gaba = ghaba
word wagi = wagi
