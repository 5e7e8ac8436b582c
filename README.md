# streaks

Finds every maximal high-scoring stretch of a sequence in linear time, by the Ruzzo-Tompa algorithm.
