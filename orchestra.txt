# A sample orchestra. Its limits are only illustrations, so replace them with your players' own.
# Every pitch is as it sounds, and C4 is middle C.

[Bangdi in A 梆笛]
range: E5-E7
awkward: C G Bb F (half hole)
awkward: C#7-E7 (shrill and hard to sound)
speed: 12 per second
awkward speed: 4 per second
leap: 14 semitones
reset: 0.3 seconds
breath: 11 seconds
inhale: 0.25 seconds

[Bangdi in G 梆笛]
range: D5-E7
missing: Eb7
awkward: Bb F Ab Eb (half hole)
awkward: C7-E7 (shrill and hard to sound)
speed: 12 per second
awkward speed: 4 per second
leap: 14 semitones
reset: 0.3 seconds
breath: 11 seconds
inhale: 0.25 seconds

[Qudi in D 曲笛]
range: A4-B6
missing: Bb6
awkward: F C Eb Bb (half hole)
awkward: G6-B6 (hard to play softly)
speed: 10 per second
awkward speed: 4 per second
leap: 14 semitones
reset: 0.3 seconds
breath: 10 seconds
inhale: 0.25 seconds

[Qudi in C 曲笛]
range: G4-A6
missing: Ab6
awkward: Eb Bb C# Ab (half hole)
awkward: F6-A6 (hard to play softly)
speed: 10 per second
awkward speed: 4 per second
leap: 14 semitones
reset: 0.3 seconds
breath: 9 seconds
inhale: 0.25 seconds

[Xiao in G 箫]
range: D4-E6
missing: Eb4 Eb6
awkward: Ab Eb (half hole)
awkward: C6-E6 (thin and breathy)
speed: 6 per second
awkward speed: 3 per second
leap: 12 semitones
reset: 0.3 seconds
breath: 8 seconds
inhale: 0.3 seconds

[Soprano sheng 高音笙]
range: G3-F#6
speed: 8 per second
breath: 14 seconds
inhale: 0.2 seconds

[Suona in D 唢呐]
range: A4-B6
awkward: F C Eb Bb Ab (lipped into tune)
awkward: F#6-B6 (tiring)
speed: 8 per second
awkward speed: 3 per second
leap: 12 semitones
reset: 0.4 seconds
breath: 8 seconds
inhale: 0.35 seconds

[Pipa 琵琶]
range: A2-E6
awkward: A5-E6 (narrow frets)
speed: 10 per second
awkward speed: 6 per second
leap: 19 semitones
reset: 0.25 seconds

[Zhongruan 中阮]
range: G2-E5
awkward: B4-E5 (dull tone)
speed: 8 per second
leap: 14 semitones
reset: 0.25 seconds

[Guzheng 古筝]
range: D2-D6
missing: Eb F Ab Bb C (not in our D tuning)
awkward: G C# (pressed from the string below)
speed: 10 per second
awkward speed: 3 per second

[Gaohu 高胡]
range: G4-E7
awkward: B6-E7 (very high position)
speed: 10 per second
awkward speed: 5 per second
leap: 12 semitones
reset: 0.3 seconds
players: 4

[Erhu 二胡]
range: D4-D7
awkward: E6-D7 (weak tone in high positions)
speed: 10 per second
awkward speed: 5 per second
leap: 12 semitones
reset: 0.3 seconds
players: 8

[Zhonghu 中胡]
range: G3-A5
awkward: E5-A5 (weak tone in high positions)
speed: 7 per second
leap: 12 semitones
reset: 0.4 seconds
players: 4

[Gehu 革胡]
range: C2-A4
awkward: E4-A4 (thumb position)
speed: 6 per second
leap: 12 semitones
reset: 0.4 seconds
players: 4
