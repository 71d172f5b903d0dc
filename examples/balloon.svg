<svg xmlns="http://www.w3.org/2000/svg" viewBox="0 0 640 480" fill="none" stroke-width="3">
  <title>A balloon over the hills</title>
  <rect id="night" width="640" height="480" fill="black"/>
  <g transform="translate(240 150) rotate(8)" data-importance="2">
    <path id="envelope" stroke="#ff8000"
          d="M-25 140C-40 95-100 60-100 0a100 100 0 0 1 200 0C100 60 40 95 25 140z"/>
    <ellipse id="panel" cy="20" rx="42" ry="120" stroke="red" data-importance="0"/>
    <path id="ropes" d="M-25 140l9 35M25 140l-9 35" stroke="white"/>
    <rect id="basket" x="-22" y="175" width="44" height="32" rx="9" stroke="yellow"/>
  </g>
  <!-- The border cuts off part of the moon, and both ends of the hills. -->
  <circle id="moon" cx="600" cy="90" r="55" stroke="aqua"/>
  <path id="hills" d="M-40 440Q80 380 200 425T440 415 700 430" stroke="lime" data-importance="1"/>
</svg>
