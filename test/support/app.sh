# A script sources this to move into an empty folder, where a program can `import miptile` and sees
# what a user would. $package is then the package's folder.
#
# It's a subfolder of a temporary copy of the package. `stet add` would first prove the whole
# package again, which is slow, so only importer.sh does that.

package=$(pwd)
folder=$(mktemp -d)
trap 'rm -rf "$folder"' EXIT
cp "$package"/*.stet "$folder"
mkdir "$folder/app"
cd "$folder/app"
