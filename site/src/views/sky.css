.sky { display: block; width: 100%; background: linear-gradient(#8fc4d8, #cfe5df 60%, #fbeecb) }
