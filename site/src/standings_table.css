.title { display: block; font-weight: 600; overflow-wrap: anywhere }
.author { display: block }
.details { display: block; color: var(--foreground); overflow-wrap: anywhere }
