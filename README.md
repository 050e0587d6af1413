# The Jury's Ranking
A full-screen terminal program that combines the rankings of an audition jury.
