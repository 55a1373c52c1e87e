checkout is classic by rule "trial"
  rule "trial": matched; bucket 5425 of layer pages belongs to fast-lane; split bucket 4264 belongs to arm a
{
  "flags": [
    {
      "name": "checkout",
      "default": "classic",
      "prerequisites": [],
      "rules": [
        {
          "name": "trial",
          "value": null,
          "when": [],
          "experiment": {
            "layer": "pages",
            "name": "fast-lane"
          },
          "split": {
            "salt": "designs-1",
            "arms": [
              {
                "name": "a",
                "value": "classic",
                "buckets": [
                  {
                    "first": 0,
                    "last": 4999
                  }
                ]
              },
              {
                "name": "b",
                "value": "one_page",
                "buckets": [
                  {
                    "first": 5000,
                    "last": 9999
                  }
                ]
              }
            ]
          }
        }
      ]
    }
  ],
  "layers": [
    {
      "name": "pages",
      "salt": "pages-1",
      "experiments": {
        "fast-lane": [
          {
            "first": 0,
            "last": 5999
          }
        ]
      }
    }
  ]
}
