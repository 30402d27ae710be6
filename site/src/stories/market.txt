Rosa lives in a small village in the mountains. Every Sunday she gets up early and walks to the market with her mother. They sell potatoes and cheese.

Today the basket is heavy. Rosa picks it up and carries it on her back. Her little dog runs after her.

"Go home!" says Rosa. But the dog does not go home. He wants to see the market too.

The road is long, and the morning is cold. They walk down the mountain and over the river. When they get to the town, the sun is up.

At the market, an old man stops and looks at the cheese. "Is it good?" he asks.

"It is very good," says Rosa. "My mother makes it every day."

The man wants to buy it, but the cheese falls out of his hands. Who picks up the cheese? The little dog! He runs away with it, down the road and over the river.

Rosa looks at her mother. Her mother looks at the man. Then they all laugh.

"Now I know that it is good," says the man. "I will buy two."
