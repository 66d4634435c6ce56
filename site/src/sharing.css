p { margin: 0; color: var(--faded) }
bdi { color: var(--cream); white-space: pre-wrap; overflow-wrap: anywhere }
textarea { width: 100%; max-height: 14rem; margin-block: 0.7rem; font: 0.8rem/1.3 monospace; word-break: break-all; resize: none }
