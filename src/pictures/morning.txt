   .  .  .                             .  .  .  .  .
36          .  .  .  .                                .  .  .  .  .
            1          2.  .  .  .3 .        4          5          6 .  .  .  .
32 .  .  .  |          |          |    .  .  |  .  .    |          |
            |  .  .  . | CC       |          |        . |.  .  .  .|
28          |          CCC\       |          |          |          | .  .  .  .
   .  .  .  |        CCC\\ \      |          |          |          |
24  #       |  .  . CC\|\\\ \     |          |          |          |
   ##       |         \|\\\.\\.  .| .        |          |          |
20 ##       |          |\\\ \\\   |    .  .  |  .  .    g          |
   ###      |          | \\ \\\\  |          |        . g          |
16 ###      |          |   \\\\\\ |          |          |          |
   ###      |          |    \\\\\\|          |          |          |
12 ###      |          |      \\\\\          |          |          |
   ####     |          |       \\\\\         |          |          |
 8 ####     |          |         \\\\        |          |          |
   #####    |          |          \\\\       |          |          |
 4 ######   |          |          | \\\      |          |          |
   ######   |      /^^\|      /^^\|@ @\@ /^^\|      /^^\|      /^^\|      /^^\
 0 #######  |______[__]|______[__]|______[__]|______[__]|______[__]|______[__]
   ########## Holly #### Ivy ###### Moss ##### Rowan #### Sloe ##### Yew ######
