:global([role="option"]:has(.typed-option)) { display: none }
