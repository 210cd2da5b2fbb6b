.stage { position: relative; align-self: start; overflow: hidden; border-radius: 16px; background: #1a1226; }
.stage > svg { display: block; width: 100%; }

/* A high-contrast theme leaves the picture dark, so the controls over it keep their colors too. */
.stage { forced-color-adjust: none; }

.puff { opacity: 0.75; }
