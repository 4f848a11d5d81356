.medal { padding: 0.05em 0.55em; border-radius: 1em; color: #150e04; font-weight: 600 }

.gold { background-color: #ffcb45 }
.silver { background-color: #d3dce4 }
.bronze { background-color: #d98c52 }
