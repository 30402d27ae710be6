{"notebook":{"words":{"grouping":{"splits":[["parking","parkings"]]},"known":["rain","goat","fox","park"],"marked":["falls","sun"]},"meanings":{"by_form":{"goat":"oveja","sun":"sol"}},"phrases":{"all":[[["pick","up"],{"widest_gap":0,"is_separable":true,"is_known":true,"meaning":"subir"}],[["run","away"],{"widest_gap":0,"is_separable":true,"is_known":false,"meaning":"huir"}],[["of","course"],{"widest_gap":0,"is_separable":false,"is_known":true,"meaning":"claro"}]]},"finished":{"fox":[0]}},"texts":{"fox":{"title":"Fox","body":"Fox park."}}}
