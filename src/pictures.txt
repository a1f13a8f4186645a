# grandfather clock
  .-^-.
  |(/)|
  |.-.|
  ||!||
 _||o||_
# owl
  ,___,
  (O,O)
  /)_(\
 ==" "==
   _|_
# piano
   __--/
 _/___/_
|_______|
|!!!!!!!|
 I  ^  I
# cactus
    n
 n | | n
 \_| |_/
  _|_|_
  \___/
# suit of armor
   _n_  ^
  [===] |
 /|\_/|\|
 ' |_|  |
  _/ \_ |
# bathtub
 .--.
 | ::: o
_|__o_O__
\       /
 d"""""b
# telescope
      _.*
   _.'/'
 o'_.'
   /|\
  / | \
# cat
  /\_/\
 ( o.o )
  > ^ < ,
 /|   |\)
 \_m_m_/
# fireplace
=========
|_|___|_|
|| ( ) ||
||(()))||
||=====||
# sailing ship
    |>
   /|\
  /_|_\
\---'---/
~\_____/~
# hourglass
 =======
 |\:::/|
 | ):( |
 |/.:.\|
 =======
# throne
  +^+^+
  |<*>|
 o|___|o
 |_____|
 ||   ||
# octopus
  .---.
 ( o o )
  ) ~ (
 //|||\\
(( ))) ))
# birdcage
   _o_
 .'|||'.
 || v>||
 |||||||
 '==,=='
# anchor
   (_)
  --+--
    |
 ^  |  ^
 '._|_.'
# teapot
 (
  ) _o_
\\ /   \,
 \(  *  D
   \___/
# rocket
    A
   / \
  | O |
 /|   |\
/_/^^^\_\
# bookcase
.=======.
||I|/ []|
|=======|
|[]|I|\ |
'======='
# mushroom
  .---.
 /o  O \
(___o___)
   | |
 ,,|_|,,
# harp
 @~-._.-.
 ||||||/
 |||||/
 ||||/
 |__/_
# snowman
   _H_
  ('v')
>-( : )-<
 (  :  )
  '---'
# treasure chest
  * . +
 .-----.
/_|___|_\
| | 8 | |
|_|___|_|
# fountain
  .'|'.
 : \|/ :
 . \_/ .
\~~~|~~~/
 \_____/
# robot
   _!_
  [o_o]
 /|:::|\
 C|___|D
  d   b
# candelabra
 (  )  (
 i  i  i
 |__|__|
    |
   /_\
# stag's head
\|/   \|/
 \\_ _//
 <(o o)>
   \ /
   (_)
# umbrella
  .-^-.
 /  |  \
 ^^^|^^^
    |
   \J
# fish tank
.~~~~~~~.
| ><> o |
|)  <>< |
|(__,___|
 |     |
# lighthouse
--[(*)]--
  |===|
  |   |
  |===|
 /__n__\
# rabbit
  () ()
  (\_/)
 (='.'=)
 /     \
(")___(")
# bell
   _o_
  /   \
  |   |
 /_____\
    O
