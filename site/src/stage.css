.stage { position: relative; overflow: hidden; border-radius: 16px; background: #1a1226; }
.stage > svg { display: block; width: 100%; }

.puff { opacity: 0.75; }
