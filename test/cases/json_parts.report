{"samples":1800,"parts":[{"verdict":"consistent_with_chaos","samples":600,"range":{"first":1,"last":600,"of":1800},"delay":{"samples":1,"basis":"decorrelation","curve":[{"delay":1,"nats":0.8494580787532491},{"delay":2,"nats":0.5882559776365541},{"delay":3,"nats":0.43388881638733956},{"delay":4,"nats":0.25850073493352443}]},"window":4,"dimension":{"coordinates":2,"basis":"few_false_neighbors","curve":[{"dimension":1,"false_share":0.6210350584307178},{"dimension":2,"false_share":0}]},"exponent":{"per_sample":0.4220128916195672,"per_time_unit":0.8440257832391344,"from":2,"to":9},"min_stretch":4,"divergence":[{"elapsed":0,"level":-4.616345482732751},{"elapsed":1,"level":-4.303985024190513},{"elapsed":2,"level":-3.876126487704199},{"elapsed":3,"level":-3.442287481752516},{"elapsed":4,"level":-3.0068160171105864},{"elapsed":5,"level":-2.585827481646105},{"elapsed":6,"level":-2.1603211934010424},{"elapsed":7,"level":-1.7295089002858648},{"elapsed":8,"level":-1.3176649117203947},{"elapsed":9,"level":-0.9377632866807977},{"elapsed":10,"level":-0.6127579615102196}],"unrelated_level":0.3157758496123453,"prediction":{"rank":1,"p_value":0.05,"error":0.038871,"imitation_errors":[1.02105,1.038711,1.054454,1.031467,1.029144,1.045175,1.091711,1.06126,1.037822,1.054722,1.031163,1.013081,1.036291,1.060343,1.077736,1.042243,1.082746,1.03875,1.078017],"horizon":1,"seed":1,"segment":{"start":7,"length":560}}},{"verdict":"consistent_with_chaos","samples":600,"range":{"first":601,"last":1200,"of":1800},"delay":{"samples":1,"basis":"decorrelation","curve":[{"delay":1,"nats":0.8686693212318324},{"delay":2,"nats":0.6195999800775649},{"delay":3,"nats":0.4664212726668042},{"delay":4,"nats":0.30211990146935275}]},"window":4,"dimension":{"coordinates":2,"basis":"few_false_neighbors","curve":[{"dimension":1,"false_share":0.5843071786310517},{"dimension":2,"false_share":0}]},"exponent":{"per_sample":0.36575900557840485,"per_time_unit":0.7315180111568097,"from":2,"to":10},"min_stretch":4,"divergence":[{"elapsed":0,"level":-4.725096051664018},{"elapsed":1,"level":-4.460930873456094},{"elapsed":2,"level":-4.0770795080631075},{"elapsed":3,"level":-3.681202833085971},{"elapsed":4,"level":-3.2790902685016823},{"elapsed":5,"level":-2.8916465403418425},{"elapsed":6,"level":-2.510859848098153},{"elapsed":7,"level":-2.147272911370559},{"elapsed":8,"level":-1.803985827955846},{"elapsed":9,"level":-1.4714659398942473},{"elapsed":10,"level":-1.1716427217965693}],"unrelated_level":0.28009588541434893,"prediction":{"rank":1,"p_value":0.05,"error":0.036316,"imitation_errors":[1.020995,1.024398,1.083873,1.062311,1.074409,1.030914,1.023501,1.056414,1.051888,1.049587,1.074773,1.043402,1.064768,1.064956,1.016841,1.035546,1.029192,1.024741,1.063266],"horizon":1,"seed":1,"segment":{"start":617,"length":560}}},{"range":{"first":1201,"last":1800,"of":1800},"refused":"all the samples are the same, so there's nothing to analyze"}],"same_verdict":false,"mean_exponent":{"per_sample":0.393885948598986,"deviation":0.03977750428780115,"count":2,"per_time_unit":0.787771897197972,"deviation_per_time_unit":0.0795550085756023}}
