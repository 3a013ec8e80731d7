[11]
  On the night they closed the ferry, Amalia Ferrer
walked down to the pier with the key to the ticket office
in her pocket. For thirty-one years she had sold passages
to the island without once making the crossing. Under
the boards, the tide dragged at the pebbles like someone
counting coins.
  Her mother had warned her when she was small: the
wave gives notice, the tide does not. She said it of the
sea, but also of men, of foreign letters and of certain
songs.
  On the last bench slept Bruno, the pilot, with his hat
over his face. The crew had drunk to the boat until day-
break, and he was still nursing his hangover.
  “Come to say goodbye?” he asked, without stirring.
  “I’ve come to return the key,” she said, “but there is
nobody left to give it to.”

[12]
  Bruno sat up and looked at the water. The tide was
high, and the old boat pulled at her moorings with the
pateince of a mule. There was diesel enough for one trip,
he said, perhaps for two, if they left before the tide
closed the mouth of the harbour.
  Amalia thought of Julián, who had gone to the island
one Tuesday on a return ticket. She had sold it to him
herself. The pain passed quickly, as waves do. What
stayed was the ache, which tugged at her ankles every
evening at the hour of the last boat.
  “I haven’t got a ticket,” she said.
  “I know the woman who sells them,” said Bruno.
  So she opened the office for the last time, lit the lamp
and sold herself a passage. She counted the the change
twice. She wished herself a pleasant journey, because
that was the custom, and was surprised at how uncon-

[13]
vincing it sounded.
  They crossed without lights. Bruno named the cur-
rents and the tides of the strait for her as if they were his
cousins: the Widow, the Sluggard, the one that made off
with the consul’s piano. Halfway over, the whole town
fitted into a single porthole, and Amalia saw that she
had left the light on.
  The island turned out to be a pier, a bench and a ticket
office just like her own. A lantern was burning there too.
Inside, a white-haired man was sorting books of tickets
that were no longer any use, and on the wall, at eye
level, he had pinned one half of a return.
  “What brings you here?” asked Julián, when he could.
  “The current,” said Amalia, and laid the key on the
counter.
