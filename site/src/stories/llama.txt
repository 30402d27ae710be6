Rosa's mother has a little llama. Every morning Rosa walks with the llama to the river. But today the llama is not at home.

"Where is she?" asks Rosa. Her mother does not know.

Rosa picks her hat up and runs down the road with her dog. They look for the llama in the village. They look for her at the river. The day is long and cold, but Rosa does not want to give up.

Then the dog stops. He looks up at the mountain, and he runs. Rosa runs after him.

The llama is there, in the sun. And she is not alone! A very small llama is with her. He wants to walk, but he falls down. He gets up, and he falls down again.

Rosa laughs. She picks the baby up and carries him home. He is heavy, but she does not stop.

"Now we have two llamas," says her mother.
