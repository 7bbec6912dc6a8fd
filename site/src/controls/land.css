.land { grid-area: land; }

.dish::before {
  content: "";
  position: absolute;
  inset: 11%;
  border-radius: 50%;
  background: repeating-radial-gradient(closest-side, transparent 0 30.5%, rgb(255 255 255 / 0.25) 32%, transparent 33%);
}

.dish small { position: absolute; top: 66%; }
.dish small.above { top: auto; bottom: 66%; }

.ball {
  position: absolute;
  width: 17%;
  height: 17%;
  translate: -50% -50%;
  border-radius: 50%;
  background: radial-gradient(circle at 35% 30%, #fff1cf, #e8b04a 45%, #8a5a14);
  box-shadow: 1px 3px 6px rgb(0 0 0 / 0.6);
}

label.bar { flex-wrap: wrap; width: var(--dial); height: 44px; gap: 0 8px; padding-inline: 12px; border-radius: 18px; }
label.bar small { width: 100%; color: inherit; font-size: 12px; line-height: 1.25; text-align: center; white-space: nowrap; }
input { flex: 1; min-width: 0; accent-color: #e8b04a; }
