# threadcount
Maps the spacing and tilt of the threads in X-rays of paintings, and suggests which canvases may have been cut from the same roll.
