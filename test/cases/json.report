{"verdict":"consistent_with_chaos","samples":600,"delay":{"samples":1,"basis":"decorrelation","curve":[{"delay":1,"nats":0.8657705640062807},{"delay":2,"nats":0.6122260830718433},{"delay":3,"nats":0.45615205916614254},{"delay":4,"nats":0.3010922326568819}]},"window":4,"dimension":{"coordinates":2,"basis":"few_false_neighbors","curve":[{"dimension":1,"false_share":0.5692821368948247},{"dimension":2,"false_share":0}]},"exponent":{"per_sample":0.42168936761164366,"per_time_unit":0.8433787352232873,"from":2,"to":10},"min_stretch":4,"divergence":[{"elapsed":0,"level":-4.899569098441502},{"elapsed":1,"level":-4.621520662086613},{"elapsed":2,"level":-4.20383327052378},{"elapsed":3,"level":-3.778325436258352},{"elapsed":4,"level":-3.3443364056120366},{"elapsed":5,"level":-2.9212730186323257},{"elapsed":6,"level":-2.505169038953361},{"elapsed":7,"level":-2.0848206312439364},{"elapsed":8,"level":-1.6478405376028369},{"elapsed":9,"level":-1.2290903117078604},{"elapsed":10,"level":-0.8477801306136906},{"elapsed":11,"level":-0.5294778025279496},{"elapsed":12,"level":-0.28129296692409783}],"unrelated_level":0.22352477401116827,"prediction":{"rank":1,"p_value":0.05,"error":0.037809,"imitation_errors":[1.077126,1.093919,1.02632,1.087979,1.054037,1.115367,1.039761,1.067531,1.047155,1.05833,1.073265,1.075269,1.055963,1.077065,1.091972,1.050529,1.084359,1.08501,1.054751],"horizon":1,"seed":1,"segment":{"start":42,"length":540}}}
