.columns { outline: 0; }
ol { margin: 0 0 1rem; padding-left: 1.2rem; }
li + li { margin-top: 0.6rem; }
