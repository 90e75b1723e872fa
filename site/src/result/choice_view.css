.chosen-example { --gap: .5rem; overflow-wrap: anywhere; }
.chosen-example b { display: inline-block; }
.chosen-example button { align-self: start; justify-self: start; }
