{"notebook":{"words":{"grouping":{"splits":[]},"known":[],"marked":["steep","basket","aunt"]},"meanings":{"by_form":{"steep":"empinado","basket":"canasta"}},"phrases":{"all":[[["picked","up"],{"widest_gap":2,"is_separable":true,"is_known":false,"meaning":"recoger"}]]},"finished":{}},"texts":{"307698f98fc835c9":{"title":"The hill","body":"The hill is steep. She picked the basket up. The road is steep. Her aunt smiled."}}}
