.hide-names { font-size: 1.15rem; }
