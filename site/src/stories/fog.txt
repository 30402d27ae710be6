Along the coast of Peru, it hardly ever rains. Yet for several months each winter, a thick fog drifts in from the ocean and settles over the hills. Families who live there have figured out how to harvest it.

They set up tall nets, facing the wind. As the fog passes through, tiny droplets cling to the threads. The droplets gradually merge, trickle down into a pipe, and end up in a tank. On a good day, a single net can collect enough water for several households.

The method requires neither fuel nor electricity, although the nets wear out and must be repaired. Neighbors take turns looking after them.

Before the nets arrived, people depended on trucks, whose water was expensive and unreliable. Now they grow vegetables on slopes that used to be bare. They are planting trees as well, because leaves capture fog just as nets do. Eventually, they hope, the forest will take the job over.
