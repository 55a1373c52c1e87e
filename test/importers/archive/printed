{"settings":{"flags":[{"name":"checkout","default":"classic","prerequisites":[],"rules":[{"name":"trial","when":[],"split":{"salt":"designs-1","arms":[{"name":"a","value":"express","buckets":[{"first":0,"last":9999}]}]}}]}],"layers":[{"name":"pages","salt":"pages-1","experiments":{"fast-lane":[{"first":0,"last":5999}]}}]},"verdicts":[{"flag":"checkout","value":"express","reason":{"rule":"trial"},"prerequisites":[],"attempts":[{"rule":"trial","outcome":"matched","split":{"bucket":4264,"arm":"a"}}]}],"exposures":[{"flag":"checkout","rule":"trial","arm":"a"}]}
82e81e4be66184df303f788fb5f8d74570616765736249666173742d6c616e65a102c090f8bb00196f174770616765732d31e0a1042f27df30f439e5c8a106e608df3094915baa30f06efae045747269616ce08249008fb5a103c502df309491a102c090f8bb00190f274161c02e034964657369676e732d31e06048636865636b6f757460c07725
