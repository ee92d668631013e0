{"shelf":[
{"stranger":"baker","pattern":"haiku","seed":7,"poems":[{"lines":[[{"text":"a bell, far downhill","syllables":5,"subject":{"image":"bell"}}],[{"text":"moonlight bending through the spray","syllables":7,"subject":"scenery"}],[{"text":"I ache for your voice","syllables":5,"subject":{"feeling":"longing"}}]]},{"lines":[[{"text":"wind high in the pine","syllables":5,"subject":{"image":"pine"}}],[{"text":"moonlight bending through the spray","syllables":7,"subject":"scenery"}],[{"text":"I will not vanish","syllables":5,"subject":{"feeling":"promise"}}]]},{"lines":[[{"text":"the water goes on","syllables":5,"subject":"scenery"}],[{"text":"a bell across the valley","syllables":7,"subject":{"image":"bell"}}],[{"text":"wind high in the pine","syllables":5,"subject":{"image":"pine"}}]]},{"lines":[[{"text":"a moth on my sleeve","syllables":5,"subject":{"image":"moth"}}],[{"text":"it is time I said goodbye","syllables":7,"subject":{"feeling":"parting"}}],[{"text":"wind high in the pine","syllables":5,"subject":{"image":"pine"}}]]},{"lines":[[{"text":"after the last bell","syllables":5,"subject":{"image":"bell"}}],[{"text":"the heron studies the pool","syllables":7,"subject":{"image":"heron"}}],[{"text":"I hummed all day long","syllables":5,"subject":{"feeling":"gladness"}}]]}],"closeness":15,"ending":{"meeting":{"place":"pine","hour":"bell","proposer":"stranger"}},"answered":"longing"},
{"stranger":"baker","pattern":"haiku","seed":7,"poems":[{"lines":[[{"text":"a bell, far downhill","syllables":5,"subject":{"image":"bell"}}],[{"text":"moonlight bending through the spray","syllables":7,"subject":"scenery"}],[{"text":"I ache for your voice","syllables":5,"subject":{"feeling":"longing"}}]]},{"lines":[[{"text":"wind high in the pine","syllables":5,"subject":{"image":"pine"}}],[{"text":"moonlight bending through the spray","syllables":7,"subject":"scenery"}],[{"text":"I will not vanish","syllables":5,"subject":{"feeling":"promise"}}]]},{"lines":[[{"text":"a moth on my sleeve","syllables":5,"subject":{"image":"moth"}}],[{"text":"moonlight bending through the spray","syllables":7,"subject":"scenery"}],[{"text":"what keeps you awake?","syllables":5,"subject":{"feeling":"wonder"}}]]},{"lines":[[{"text":"a moth on my sleeve","syllables":5,"subject":{"image":"moth"}}],[{"text":"moonlight bending through the spray","syllables":7,"subject":"scenery"}],[{"text":"what keeps you awake?","syllables":5,"subject":{"feeling":"wonder"}}]]},{"lines":[[{"text":"a moth on my sleeve","syllables":5,"subject":{"image":"moth"}}],[{"text":"moonlight bending through the spray","syllables":7,"subject":"scenery"}],[{"text":"what keeps you awake?","syllables":5,"subject":{"feeling":"wonder"}}]]},{"lines":[[{"text":"a moth on my sleeve","syllables":5,"subject":{"image":"moth"}}],[{"text":"moonlight bending through the spray","syllables":7,"subject":"scenery"}],[{"text":"what keeps you awake?","syllables":5,"subject":{"feeling":"wonder"}}]]},{"lines":[[{"text":"a moth on my sleeve","syllables":5,"subject":{"image":"moth"}}],[{"text":"moonlight bending through the spray","syllables":7,"subject":"scenery"}],[{"text":"what keeps you awake?","syllables":5,"subject":{"feeling":"wonder"}}]]},{"lines":[[{"text":"a moth on my sleeve","syllables":5,"subject":{"image":"moth"}}],[{"text":"moonlight bending through the spray","syllables":7,"subject":"scenery"}],[{"text":"what keeps you awake?","syllables":5,"subject":{"feeling":"wonder"}}]]},{"lines":[[{"text":"a moth on my sleeve","syllables":5,"subject":{"image":"moth"}}],[{"text":"moonlight bending through the spray","syllables":7,"subject":"scenery"}],[{"text":"what keeps you awake?","syllables":5,"subject":{"feeling":"wonder"}}]]},{"lines":[[{"text":"a moth on my sleeve","syllables":5,"subject":{"image":"moth"}}],[{"text":"moonlight bending through the spray","syllables":7,"subject":"scenery"}],[{"text":"what keeps you awake?","syllables":5,"subject":{"feeling":"wonder"}}]]},{"lines":[[{"text":"a moth on my sleeve","syllables":5,"subject":{"image":"moth"}}],[{"text":"moonlight bending through the spray","syllables":7,"subject":"scenery"}],[{"text":"what keeps you awake?","syllables":5,"subject":{"feeling":"wonder"}}]]},{"lines":[[{"text":"a moth on my sleeve","syllables":5,"subject":{"image":"moth"}}],[{"text":"moonlight bending through the spray","syllables":7,"subject":"scenery"}],[{"text":"what keeps you awake?","syllables":5,"subject":{"feeling":"wonder"}}]]},{"lines":[[{"text":"a moth on my sleeve","syllables":5,"subject":{"image":"moth"}}],[{"text":"moonlight bending through the spray","syllables":7,"subject":"scenery"}],[{"text":"what keeps you awake?","syllables":5,"subject":{"feeling":"wonder"}}]]},{"lines":[[{"text":"a moth on my sleeve","syllables":5,"subject":{"image":"moth"}}],[{"text":"moonlight bending through the spray","syllables":7,"subject":"scenery"}],[{"text":"what keeps you awake?","syllables":5,"subject":{"feeling":"wonder"}}]]},{"lines":[[{"text":"a moth on my sleeve","syllables":5,"subject":{"image":"moth"}}],[{"text":"moonlight bending through the spray","syllables":7,"subject":"scenery"}],[{"text":"what keeps you awake?","syllables":5,"subject":{"feeling":"wonder"}}]]},{"lines":[[{"text":"a moth on my sleeve","syllables":5,"subject":{"image":"moth"}}],[{"text":"moonlight bending through the spray","syllables":7,"subject":"scenery"}],[{"text":"what keeps you awake?","syllables":5,"subject":{"feeling":"wonder"}}]]},{"lines":[[{"text":"a moth on my sleeve","syllables":5,"subject":{"image":"moth"}}],[{"text":"moonlight bending through the spray","syllables":7,"subject":"scenery"}],[{"text":"what keeps you awake?","syllables":5,"subject":{"feeling":"wonder"}}]]},{"lines":[[{"text":"a moth on my sleeve","syllables":5,"subject":{"image":"moth"}}],[{"text":"the falls talk on in the dark","syllables":7,"subject":"scenery"}],[{"text":"my courage falters","syllables":5,"subject":{"feeling":"doubt"}}]]},{"lines":[[{"text":"the pine leans closer","syllables":5,"subject":{"image":"pine"}}],[{"text":"the bridge holds on to both banks","syllables":7,"subject":{"image":"bridge"}}],[{"text":"think of me kindly","syllables":5,"subject":{"feeling":"parting"}}]]}],"closeness":11,"ending":{"farewell":"moonset"},"answered":"promise"},
{"stranger":"baker","pattern":"haiku","seed":7,"poems":[{"lines":[[{"text":"a bell, far downhill","syllables":5,"subject":{"image":"bell"}}],[{"text":"moonlight bending through the spray","syllables":7,"subject":"scenery"}],[{"text":"I ache for your voice","syllables":5,"subject":{"feeling":"longing"}}]]},{"lines":[[{"text":"wind high in the pine","syllables":5,"subject":{"image":"pine"}}],[{"text":"moonlight bending through the spray","syllables":7,"subject":"scenery"}],[{"text":"I will not vanish","syllables":5,"subject":{"feeling":"promise"}}]]},{"lines":[[{"text":"the water goes on","syllables":5,"subject":"scenery"}],[{"text":"a bell across the valley","syllables":7,"subject":{"image":"bell"}}],[{"text":"wind high in the pine","syllables":5,"subject":{"image":"pine"}}]]},{"lines":[[{"text":"the water goes on","syllables":5,"subject":"scenery"}],[{"text":"a bell across the valley","syllables":7,"subject":{"image":"bell"}}],[{"text":"I will not vanish","syllables":5,"subject":{"feeling":"promise"}}]]},{"lines":[[{"text":"one moth, wide awake","syllables":5,"subject":{"image":"moth"}}],[{"text":"one lantern climbing the path","syllables":7,"subject":{"image":"lantern"}}],[{"text":"you fill all my thoughts","syllables":5,"subject":{"feeling":"longing"}}]]}],"closeness":15,"ending":{"meeting":{"place":"pine","hour":"bell","proposer":"stranger"}},"answered":"longing"},
{"stranger":"baker","pattern":"haiku","seed":1,"poems":[{"lines":[[{"text":"a bell, far downhill","syllables":5,"subject":{"image":"bell"}}],[{"text":"moonlight bending through the spray","syllables":7,"subject":"scenery"}],[{"text":"I ache for your voice","syllables":5,"subject":{"feeling":"longing"}}]]},{"lines":[[{"text":"wind high in the pine","syllables":5,"subject":{"image":"pine"}}],[{"text":"moonlight bending through the spray","syllables":7,"subject":"scenery"}],[{"text":"I will not vanish","syllables":5,"subject":{"feeling":"promise"}}]]},{"lines":[[{"text":"a boat tugs its rope","syllables":5,"subject":{"image":"boat"}}],[{"text":"moonlight bending through the spray","syllables":7,"subject":"scenery"}],[{"text":"I will not vanish","syllables":5,"subject":{"feeling":"promise"}}]]},{"lines":[[{"text":"a heron stands still","syllables":5,"subject":{"image":"heron"}}],[{"text":"moonlight bending through the spray","syllables":7,"subject":"scenery"}],[{"text":"what keeps you awake?","syllables":5,"subject":{"feeling":"wonder"}}]]},{"lines":[[{"text":"a paper lantern","syllables":5,"subject":{"image":"lantern"}}],[{"text":"moonlight bending through the spray","syllables":7,"subject":"scenery"}],[{"text":"my house is so still","syllables":5,"subject":{"feeling":"sorrow"}}]]},{"lines":[[{"text":"a moth on my sleeve","syllables":5,"subject":{"image":"moth"}}],[{"text":"moonlight bending through the spray","syllables":7,"subject":"scenery"}],[{"text":"set it down, and breathe","syllables":5,"subject":{"feeling":"comfort"}}]]},{"lines":[[{"text":"moss on the old bridge","syllables":5,"subject":{"image":"bridge"}}],[{"text":"moonlight bending through the spray","syllables":7,"subject":"scenery"}],[{"text":"I dare not trust this","syllables":5,"subject":{"feeling":"doubt"}}]]},{"lines":[[{"text":"the first plum blossom","syllables":5,"subject":{"image":"plum"}}],[{"text":"moonlight bending through the spray","syllables":7,"subject":"scenery"}],[{"text":"forgive my silence","syllables":5,"subject":{"feeling":"apology"}}]]},{"lines":[[{"text":"frost furs the handrail","syllables":5,"subject":{"image":"frost"}}],[{"text":"moonlight bending through the spray","syllables":7,"subject":"scenery"}],[{"text":"our paths divide here","syllables":5,"subject":{"feeling":"parting"}}]]},{"lines":[[{"text":"a fox stops to drink","syllables":5,"subject":{"image":"fox"}}],[{"text":"moonlight bending through the spray","syllables":7,"subject":"scenery"}],[{"text":"I ache for your voice","syllables":5,"subject":{"feeling":"longing"}}]]},{"lines":[[{"text":"the water goes on","syllables":5,"subject":"scenery"}],[{"text":"a bell across the valley","syllables":7,"subject":{"image":"bell"}}],[{"text":"wind high in the pine","syllables":5,"subject":{"image":"pine"}}]]},{"lines":[[{"text":"colors in the spray","syllables":5,"subject":"scenery"}],[{"text":"the falls talk on in the dark","syllables":7,"subject":"scenery"}],[{"text":"the pine leans closer","syllables":5,"subject":{"image":"pine"}}]]},{"lines":[[{"text":"after the last bell","syllables":5,"subject":{"image":"bell"}}],[{"text":"the pine combs mist from the air","syllables":7,"subject":{"image":"pine"}}],[{"text":"I hummed all day long","syllables":5,"subject":{"feeling":"gladness"}}]]}],"closeness":15,"ending":{"meeting":{"place":"pine","hour":"bell","proposer":"stranger"}},"answered":"longing"}
]}
