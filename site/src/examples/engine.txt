ai -> entities 28
ai -> math 19
ai -> navmesh 22
ai -> physics 7
ai -> scripting 4
animation -> assets 16
animation -> entities 12
animation -> math 44
animation -> renderer 3
assets -> files 31
assets -> jobs 12
assets -> log 8
assets -> memory 14
assets -> renderer 5
assets -> audio 2
audio -> assets 14
audio -> jobs 6
audio -> math 9
audio -> settings 4
camera -> entities 6
camera -> input 8
camera -> math 37
console -> input 9
console -> log 12
console -> scripting 15
console -> settings 11
console -> ui 18
editor -> assets 34
editor -> camera 12
editor -> console 6
editor -> entities 41
editor -> renderer 19
editor -> saves 8
editor -> ui 77
editor -> world 38
entities -> events 21
entities -> math 15
entities -> memory 26
entities -> physics 4
entities -> scripting 2
entities -> world 6
events -> memory 8
events -> log 3
files -> log 5
files -> platform 23
game -> ai 18
game -> audio 13
game -> camera 9
game -> input 22
game -> network 11
game -> saves 7
game -> ui 35
game -> world 52
input -> events 14
input -> platform 19
input -> settings 6
input -> ui 1
jobs -> memory 11
jobs -> platform 16
log -> files 2
log -> platform 4
memory -> log 1
memory -> platform 13
navmesh -> jobs 5
navmesh -> math 33
navmesh -> terrain 14
network -> entities 24
network -> events 17
network -> platform 12
network -> world 9
particles -> assets 7
particles -> math 26
particles -> renderer 21
physics -> entities 17
physics -> jobs 14
physics -> math 86
physics -> terrain 8
renderer -> assets 39
renderer -> camera 18
renderer -> jobs 15
renderer -> math 92
renderer -> particles 2
renderer -> platform 27
renderer -> settings 10
renderer -> shaders 45
saves -> entities 19
saves -> files 16
saves -> world 23
scripting -> ai 3
scripting -> audio 6
scripting -> entities 36
scripting -> events 13
scripting -> ui 5
settings -> files 7
settings -> console 1
shaders -> assets 11
shaders -> files 5
shaders -> renderer 8
terrain -> assets 12
terrain -> math 29
terrain -> renderer 16
ui -> audio 4
ui -> events 20
ui -> input 25
ui -> renderer 33
world -> animation 10
world -> entities 58
world -> particles 7
world -> physics 26
world -> saves 3
world -> terrain 21
world -> game 2
