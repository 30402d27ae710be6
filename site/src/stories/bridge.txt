High in the mountains of Peru, there is a bridge that is made of grass. It hangs over a deep river, and people have walked across it for five hundred years.

Grass does not last long in the sun and the rain. So every year, the people of four villages come together to make the bridge again. The women pick the long grass and twist it into thin cords. The men twist the cords into heavy ropes, and carry them down to the river.

When the new ropes are ready, they cut the old bridge down. It falls into the water, and the river carries it away.

Then two teams begin to weave, one from each side. They work high above the water, and they do not look down. After three days, they meet in the middle.

There is a metal bridge near the villages now, but nobody wants to give the grass bridge up. Children learn the work from their parents, and one day they will pass it on. The grass is always new, and the bridge is always old.
