svg {
  position: absolute;
  inset: 0;
  z-index: -2;
  width: 100%;
  height: 100%;
  background: linear-gradient(#14123a, #35256a 45%, #a4526f 75%, #e58f62 88%);
}

.star { fill: #fff4d6; animation: twinkle 7s infinite }

@keyframes twinkle { 50% { opacity: 0.2 } }
