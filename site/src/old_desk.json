{"exchange":{"stranger":"baker","pattern":"haiku","seed":7,"poems":[{"lines":[[{"text":"a moth on my sleeve","syllables":5,"subject":{"image":"moth"}}],[{"text":"one lantern climbing the path","syllables":7,"subject":{"image":"lantern"}}],[{"text":"my house is so still","syllables":5,"subject":{"feeling":"sorrow"}}]]},{"lines":[[{"text":"a paper lantern","syllables":5,"subject":{"image":"lantern"}}],[{"text":"one pine clinging to the cliff","syllables":7,"subject":{"image":"pine"}}],[{"text":"set it down, and breathe","syllables":5,"subject":{"feeling":"comfort"}}]]},{"lines":[[{"text":"the pine leans closer","syllables":5,"subject":{"image":"pine"}}],[{"text":"the boat knocks against the rocks","syllables":7,"subject":{"image":"boat"}}],[{"text":"I hummed all day long","syllables":5,"subject":{"feeling":"gladness"}}]]},{"lines":[[{"text":"wind high in the pine","syllables":5,"subject":{"image":"pine"}}],[{"text":"one lantern climbing the path","syllables":7,"subject":{"image":"lantern"}}],[{"text":"what keeps you awake?","syllables":5,"subject":{"feeling":"wonder"}}]]},{"lines":[[{"text":"my lantern burns low","syllables":5,"subject":{"image":"lantern"}}],[{"text":"a heron in the shallows","syllables":7,"subject":{"image":"heron"}}],[{"text":"grief walks me up here","syllables":5,"subject":{"feeling":"sorrow"}}]]}],"closeness":10,"answered":"sorrow"},"draft":{"lines":[[{"text":"a paper lantern","syllables":5,"subject":{"image":"lantern"}}],[],[]]},"line":1}
