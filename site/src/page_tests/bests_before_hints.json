{"bests":{
  "wrong_way":{"score":25,"changes":[null,null,null,null,null,null,null,null,null,null,null,
    null,{"facing":-1,"tilt":0.14,"kept":1},null]},
  "two_stairs":{"score":422,"changes":[null,null,null,{"facing":-1,"tilt":0.33999997,"kept":1},
    null,{"facing":1,"tilt":0.09999992,"kept":1},null,null,null,null,null,null,null,null]},
  "off_the_roof":{"score":972,"changes":[null,null,null,null,null,null,null,{"facing":1,
    "tilt":0.8799998,"kept":1},null,null,null,{"facing":1,"tilt":0.16,"kept":1},null,null]},
  "overgrown":{"score":582,"changes":[{"facing":1,"tilt":-0.7199998,"kept":1},null,null,null,null,
    null,null,null,{"facing":1,"tilt":0.26,"kept":1},null,null,null,{"facing":1,"tilt":0.06,
    "kept":0.5500001},null]},
  "the_long_way":{"score":436,"changes":[null,{"facing":1,"tilt":-0.8999998,"kept":1},null,null,
    null,{"facing":1,"tilt":0.039999902,"kept":1},null,null,null,{"facing":1,"tilt":0.06,
    "kept":1},null,null,null,null]},
  "drip_by_drip":{"score":799,"changes":[{"facing":-1,"tilt":0.22,"kept":1},null,null,{"facing":1,
    "tilt":0.2,"kept":1},null,null,{"facing":1,"tilt":0.16000012,"kept":1},null,null,null,
    {"facing":1,"tilt":0.16,"kept":1},null,null,null]},
  "switchback":{"score":0,"changes":[null,{"facing":-1,"tilt":0.33999997,"kept":1},null,null,
    {"facing":1,"tilt":0.02,"kept":1},null,{"facing":1,"tilt":-0.040000156,"kept":1},null,null,
    {"facing":1,"tilt":0.06,"kept":0.5500001},null,null,null,null]},
  "bucket_brigade":{"score":543,"changes":[{"facing":1,"tilt":-0.69999975,"kept":1},null,null,
    {"facing":1,"tilt":0.060000002,"kept":1},null,{"facing":1,"tilt":-0.039999902,"kept":1},null,
    {"facing":1,"tilt":-1.1920929e-7,"kept":1},null,null,null,null,null,{"facing":1,"tilt":0,
    "kept":1}]}
}}
